.plate {
  position: absolute;
  display: flex;
  align-items: center;
  gap: 3px;
  padding: 3px 3px 3px 8px;
  border-radius: 7px;
  background: #4a2e1c;
  color: var(--chalk);
  font-size: 0.8rem;
  font-weight: 700;
  white-space: nowrap;
  translate: -50% -50%;
}

.plate button {
  padding: 0 7px;
  border-radius: 5px;
  background: var(--cup);
  color: #33200f;
  line-height: 24px;
  text-align: center;
}

.plate button:enabled:hover { background: white; }

.cups { display: flex; flex-wrap: wrap; gap: 4px; margin: 0; padding: 0; list-style: none; }

/* Beside the picture, a long list scrolls, so that the controls below it stay in the window. A
   shadow shows at each end that has more. */
@media (min-width: 981px) {
  .cups {
    max-height: max(4.75rem, 100dvh - 36rem);
    overflow-y: auto;
    background:
      linear-gradient(#fffbf1 0 0) top / 100% 10px no-repeat local,
      linear-gradient(#fffbf1 0 0) bottom / 100% 10px no-repeat local,
      linear-gradient(#96643a66, transparent 8px calc(100% - 8px), #96643a66);
  }
}

.cups li {
  display: flex;
  align-items: center;
  margin: 0;
  padding-left: 0.6rem;
  border-radius: 1rem;
  background: var(--cup);
  font-size: 0.85rem;
}

.cups button { display: grid; place-items: center; width: 26px; height: 26px; }

@container (width < 820px) {
  @media (min-width: 781px) {
    .plate { padding: 1px 1px 1px 5px; font-size: 0.7rem; }
    .plate button { padding-inline: 4px; }
  }
}

/* The picture is too small to carry the plates, so they go in a row below it. */
@media (max-width: 780px) {
  .plates { display: grid; grid-template-columns: repeat(3, 1fr); gap: 4px; margin-top: 4px; }
  .plate { position: static; flex-wrap: wrap; padding: 4px; translate: none; }
  .plate span { width: 100%; text-align: center; }
  .plate button { flex: 1; line-height: 34px; }
}
