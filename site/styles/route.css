.route {
  display: flex;
  flex-wrap: wrap;
  align-items: center;
  justify-content: center;
  gap: 0 1.5rem;
  padding-block: 0.3rem;
  overflow-x: clip;
}

/* Each station is at the end of its leg, so the line stops short to leave room for the last name. */
.line {
  position: relative;
  flex: 1 1 18rem;
  margin-right: 2rem;
  background:
    linear-gradient(to right, var(--brass) var(--progress), #41426b 0) 0 5px / 100% 4px no-repeat;
}

/* This is the train. */
.line::after {
  content: "";
  position: absolute;
  top: 2px;
  left: var(--progress);
  width: 1.1rem;
  height: 10px;
  translate: -100%;
  border-radius: 2px 5px 3px 2px;
  background: var(--livery);
  box-shadow: 0 0 0 2px var(--cream);
}

.line ol { display: flex; margin: 0; padding: 0; list-style: none }

.line li {
  --dot: var(--night);
  position: relative;
  z-index: 1;
  display: flex;
  flex: 1 1 0;
  flex-direction: column;
  align-items: center;
  min-width: 0;
  height: 2.9rem;
  margin: 0;
  translate: 50%;
  font-size: 0.8rem;
  line-height: 1.2;
  white-space: nowrap;
  color: var(--haze);
}

.line li::before {
  content: "";
  flex: none;
  box-sizing: border-box;
  width: 14px;
  height: 14px;
  margin-bottom: 2px;
  border: 2px solid currentColor;
  border-radius: 50%;
  background: var(--dot);
}

.line li[aria-current] { font-weight: 700; color: var(--cream) }
.line li small { font-size: 0.7rem; font-weight: 700; color: var(--dot) }
.line .halt-soft { --dot: #5fb8a5 }
.line .halt-hard { --dot: #ea7a72 }

.hush, .score { align-self: baseline; margin: 0; font: italic 1rem var(--font-heading); color: var(--haze) }
.score strong { font-size: 1.5rem; font-style: normal; color: var(--brass) }

/* It has room for either wording, so that the line beside it doesn't jump. */
.hush { min-width: 5.5rem; white-space: nowrap }
.hush:not(.used) { color: var(--brass) }

.result {
  display: grid;
  padding: 0.2rem 1rem 0.3rem;
  border-radius: 0.5rem;
  outline: 1px dashed var(--livery);
  outline-offset: -4px;
  background: var(--cream);
  font-size: 0.85rem;
  line-height: 1.3;
  text-align: center;
  color: var(--ink);
}

.result strong { font: italic 700 1.15rem/1.3 var(--font-heading); color: var(--livery) }

@media (width < 700px), (height < 500px) {
  .line { flex-basis: 100%; margin-right: 1.6rem }
  .line li { font-size: 0.7rem }
  .score { line-height: 1.2 }
}
