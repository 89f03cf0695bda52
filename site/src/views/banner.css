.banner {
  position: relative;
  display: grid;
  grid-template-columns: 1fr auto 1fr;
  align-items: center;
  gap: 0 20px;
  height: calc(var(--banner) + var(--banner-rail));
  padding: 0 20px;
  border-bottom: var(--banner-rail) solid var(--cocoa);
}

h1 {
  --lettering: 20px;
  position: relative;
  justify-self: end;
  margin-right: clamp(0px, 50vw - 430px, 240px);
  padding: 10px 12px;
  border: 4px solid var(--cocoa);
  background: var(--night);
  clip-path: var(--notched);
}
.ceremonial h1 { grid-column: 1 / -1; justify-self: center; margin: 0; }

.host { position: relative; align-self: end; width: 128px; }

.bubble {
  position: relative;
  justify-self: start;
  max-width: 460px;
  padding: 8px 14px 10px;
  background: var(--white);
  color: var(--night);
  line-height: 1.35;
  box-shadow: 0 0 0 3px var(--night);
}
.bubble::before {
  content: "";
  position: absolute;
  top: 50%;
  left: -6px;
  width: 6px;
  height: 6px;
  background: var(--white);
  box-shadow: 0 6px var(--white), -6px 6px var(--white);
}
.bubble strong {
  color: #b3261f;
  font-size: 11px;
  letter-spacing: 0.1em;
  text-transform: uppercase;
}

/* A screen that's short as well has a smaller banner still, which is in style.css. */
@media (max-width: 960px) {
  .banner {
    grid-template: auto 1fr / auto minmax(0, 460px);
    justify-content: center;
    gap: 0 12px;
    padding: 0 10px 0 0;
  }
  h1 {
    --lettering: 10px;
    grid-area: 1 / 2;
    justify-self: start;
    margin: 4px 0 0;
    padding: 4px 8px;
    border-width: 2px;
  }
  .ceremonial h1 { --lettering: 15px; grid-row: 1 / -1; }
  .host { grid-area: 1 / 1 / 3; width: 96px; }
  .bubble { padding: 5px 8px; font-size: 12px; line-height: 1.25; }
  .bubble strong { display: none; }
}
