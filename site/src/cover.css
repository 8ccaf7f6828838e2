/* Everything is sized by the cover's width, so that it looks the same at any size. */
.cover {
  container-type: inline-size;
  position: relative;
  flex: none;
  align-self: start;
  width: var(--cover-width, 7.5rem);
  aspect-ratio: 2 / 3;
  border-radius: 2px 6px 6px 2px;
  color: #f7e9c8;
  background-image:
    linear-gradient(90deg, #0005, #fff2 4%, #0002 6%, transparent 10%),
    linear-gradient(160deg, #fff2, transparent 45%, #0004);
  box-shadow: 0 6px 14px -6px #0008;
}

.cover > div {
  position: absolute;
  inset: 7cqw 6cqw 7cqw 11cqw;
  display: flex;
  flex-direction: column;
  align-items: center;
  justify-content: space-between;
  padding: 12cqw 4cqw 7cqw;
  border: 1px solid #f7e9c855;
  overflow-y: clip;
  text-align: center;
}

.emblem { flex: none; width: 26cqw; height: 26cqw; stroke-width: 1.2 }

strong, span {
  display: -webkit-box;
  -webkit-box-orient: vertical;
  flex: none;
  box-sizing: content-box;
  width: 100%;
  padding-inline: 6cqw; /* A line is centered before its ellipsis is added, so that may stick out. */
  overflow: hidden;
}

/* These are as many lines as fit together. */
strong { -webkit-line-clamp: 5; font: 600 12cqw / 1.15 var(--font-heading) }
span { -webkit-line-clamp: 2; font-size: 6cqw; line-height: 1.2; letter-spacing: 0.08em; text-transform: uppercase }
