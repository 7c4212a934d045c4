.dispatch { display: grid; gap: 0.5rem; margin: 0; padding: 0.65rem 0.8rem; border-radius: 3px; background: var(--paper); color: var(--ink); }
label { margin: 0; font-weight: 600; }
select, button { border: 1px solid #cdb98f; background-color: #fffaf0; }
button.primary { border-color: var(--wax); background: var(--wax); color: #fff; }
.preview p { margin: 0; font-size: 0.92rem; line-height: 1.3; }
.way { font-weight: 600; }
