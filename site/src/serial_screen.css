.introduction { --cover-width: 10rem; display: flex; gap: 2rem }
.introduction > div { display: grid; align-content: center; gap: 0.4rem; min-width: 0 }
.introduction .row { margin-top: 0.6rem }
.blurb { max-width: 44rem; white-space: pre-line }

@media (width < 40rem) {
  .introduction { --cover-width: 5.5rem; gap: 1rem }
  h1 { font-size: 1.6rem }
}
