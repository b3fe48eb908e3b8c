.ingredient-name { display: inline-flex; align-items: center; gap: 0.5rem; white-space: normal; overflow-wrap: anywhere }
.swatch { flex: none; width: 0.75rem; height: 0.75rem; border-radius: 0.2rem; background: var(--shade) }
.legend { display: flex; flex-wrap: wrap; gap: 0.25rem 1rem; max-width: none; font-size: 0.8125rem }

.mix-bar {
  display: flex;
  min-width: 12rem;
  height: 1.75rem;
  overflow: hidden;
  border-radius: 0.375rem;
  background: var(--secondary);
  print-color-adjust: exact;
}

.mix-bar > span {
  background: var(--shade);
  box-shadow: inset -1px 0 var(--card);
  color: #221c10;
  font-size: 0.75rem;
  font-weight: 600;
  line-height: 1.75rem;
  text-align: center;
  transition: width 150ms;
}

.dearer { color: var(--destructive) }
.cheaper { color: var(--success) }

@media (width <= 44rem) {
  .dearer, .cheaper { font-size: 0.75rem }
}

/* These are light enough for dark figures, in both the light and the dark theme. */
.shade-0 { --shade: #f0c541 }
.shade-1 { --shade: #d9925b }
.shade-2 { --shade: #b9cf7a }
.shade-3 { --shade: #6fb3d2 }
.shade-4 { --shade: #e58f9c }
.shade-5 { --shade: #66bf9c }
.shade-6 { --shade: #c9b79c }
.shade-7 { --shade: #b39ddb }
.shade-8 { --shade: #f4ab7d }
.shade-9 { --shade: #9fb0bd }
