p { margin: 0; color: var(--faint); }
progress { width: 100%; }
fieldset { display: grid; grid-template-columns: minmax(0, 1fr); gap: 14px; min-width: 0; margin: 0; padding: 0; border: 0; }

.opening { display: flex; flex-wrap: wrap; align-items: center; justify-content: space-between; gap: 8px 16px; }
.opening button { max-width: 100%; }
.opening span { overflow: hidden; text-overflow: ellipsis; white-space: nowrap; }

.draft {
  display: grid;
  align-content: center;
  gap: 6px;
  min-height: 150px;
  padding: 12px;
  border-radius: 10px;
  background: var(--night);
}

.lengths { display: flex; align-items: center; gap: 10px; }
.lengths button { min-width: 34px; }
small { color: var(--faint); }

.bells { display: grid; grid-template-columns: repeat(11, 1fr); }
.bells button { min-width: 0; padding: 0; border-top: 6px solid #6b4526; border-radius: 0; touch-action: manipulation; }
.bells button:hover { background: #ffffff12; }

.order { display: grid; grid-template-columns: 2fr 1fr auto; align-items: end; gap: 10px; max-width: none; }
.order button { align-self: end; }

@media (max-width: 760px) {
  .bells { grid-template-columns: repeat(6, 1fr); }
  .order { grid-template-columns: 3fr 2fr; }
  .order button { grid-column: 1 / -1; justify-self: stretch; }
}
