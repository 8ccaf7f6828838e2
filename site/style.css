@import "stet/look";

/* The build works out the page's colors from this one. `stet doc PAGE-PARTS.look` has the other settings, and the classes. */
@palette { color: #8c2f39; gray: warm }

:root {
  --font-heading: "Iowan Old Style", Charter, Georgia, "Liberation Serif", serif;
  --font-size: 15px;
  --background: light-dark(#fcf9f3, #161311);
}

/* Anything that people write may be one long word, such as a link. */
body { overflow-wrap: anywhere }
[role=option] { white-space: normal }

h1 { font-size: 2.1rem }
h2 { font-size: 1.4rem }
h1, h2, h3 { font-family: var(--font-heading) }

.brand { display: flex; align-items: center; gap: 0.6rem; text-decoration: none; font: 700 1.35rem var(--font-heading) }
.own-name { max-width: 10rem; overflow: hidden; text-overflow: ellipsis; white-space: nowrap }
dialog.roomy { width: 34rem }
.short-form { max-width: 30rem }
.field-pair { display: grid; grid-template-columns: repeat(auto-fit, minmax(11rem, 1fr)); gap: 1rem }
.eyebrow { color: var(--primary-text); font-size: 0.8rem; font-weight: 600; letter-spacing: 0.1em; text-transform: uppercase }
.aside { display: block; color: var(--muted-foreground) }
.back-link { display: inline-flex; align-items: center; gap: 0.4rem; color: var(--muted-foreground); text-decoration: none }

/* Each kind of pass has its own color, wherever it's mentioned. */
.free { --ink: light-dark(#0d6159, #6fd3c4) }
.gift { --ink: light-dark(#8a4d00, #f0bb62) }
.tickets { display: grid; grid-template-columns: repeat(auto-fill, minmax(min(100%, 18rem), 1fr)); gap: 0.75rem; padding: 0 }

.episode { width: 100%; max-width: 38rem; margin-inline: auto; font-size: 20px }
.episode > header { display: grid; justify-content: center; gap: 0.5rem; margin-block: 2rem 2.5rem; text-align: center }
.episode > header > * { margin: 0 }

.lobby { max-width: 28rem; padding-top: 8vh }
.refusal { padding: 4rem 1rem; text-align: center }

.sign-in { width: 100%; max-width: 24rem; margin-inline: auto }
.signed-out { visibility: hidden }
.sign-in-again { width: 26rem; border: 0; background: none; box-shadow: none }
.sign-in-again[open] { display: grid; gap: 1rem }
.sign-in-again > .row { order: -1 }
.sign-in-again::backdrop { background: var(--background) }
fieldset[name=code] { display: contents }
