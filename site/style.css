@import "stet/look";
@import "./styles/strip.css";
@import "./styles/trips.css";
@import "./styles/limits.css";
@import "./styles/forms.css";
@import "./styles/records.css";
@import "./styles/phone-and-paper.css";

@palette { color: #1f4e79; gray: warm }

:root {
  --font-heading: "Iowan Old Style", "Palatino Linotype", Palatino, Georgia, "Liberation Serif", serif;
  --paper: light-dark(#f5f1e8, #161513);
  --sheet: light-dark(#fffdf9, #201f1c);
  --rule: light-dark(#e4ddcf, #393631);
  --over: light-dark(#bb2d22, #ff8a7d);
  --doubt: light-dark(#955c00, #f0b954);
  --fine: light-dark(#23704a, #78cfa0);
}

/* The countries' colors leave out red and amber, which mean "over" and "in doubt". */
.ink-0 { --ink: light-dark(#2f76b5, #7ab6ea) }
.ink-1 { --ink: light-dark(#2e7d5b, #74c7a1) }
.ink-2 { --ink: light-dark(#7454b3, #b7a0ea) }
.ink-3 { --ink: light-dark(#a8447f, #e895c6) }
.ink-4 { --ink: light-dark(#147a87, #6cc8d4) }
.ink-5 { --ink: light-dark(#6a741f, #bcc76c) }
.ink-6 { --ink: light-dark(#7d5b43, #cfab90) }
.ink-7 { --ink: light-dark(#566278, #a6b2c9) }

.tone-fine { color: var(--fine) }
.tone-doubt { color: var(--doubt) }
.tone-over { color: var(--over) }

html, body { background: var(--paper) }

h1, p { margin-block: 0 }

.page { display: grid; grid-template-columns: minmax(0, 1fr); gap: 1rem; max-width: 100rem; margin-inline: auto; padding: 1rem clamp(0.5rem, 2vw, 2rem) 3rem }

.masthead { display: flex; flex-wrap: wrap; align-items: center; justify-content: space-between; gap: 0.5rem }
.masthead h1 { font-size: 1.75rem; font-weight: 400 }
.masthead em { color: var(--primary-text); font-weight: 700 }
.masthead .tools { --gap: 0 }
.example-note { display: flex; align-items: center; justify-content: space-between; gap: 1rem; padding: 0.25rem 0.25rem 0.25rem 0.9rem; border-radius: 0.6rem; background: color-mix(in srgb, var(--primary-text) 12%, var(--sheet)) }

.country::before { content: attr(data-flag) / ""; margin-inline-end: 0.45em }
