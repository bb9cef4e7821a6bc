.form-dialog { width: min(38rem, 100vw - 1.5rem) }
header { display: flex; align-items: center; justify-content: space-between }

.file-form { display: grid; grid-template-columns: minmax(0, 1fr); gap: 0.75rem; font-size: 0.9rem }
pre { margin: 0; padding: 0.6rem; font-size: min(0.8rem, 3.1vw); white-space: pre-wrap; overflow-wrap: anywhere }
