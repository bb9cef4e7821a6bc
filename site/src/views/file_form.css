.form-dialog { width: min(38rem, 100vw - 1.5rem) }
header { display: flex; align-items: center; justify-content: space-between }

.file-form { display: grid; grid-template-columns: minmax(0, 1fr); gap: 0.75rem; font-size: 0.9rem }
pre { margin: 0; font-size: 0.78rem; white-space: pre-wrap; overflow-wrap: anywhere }
