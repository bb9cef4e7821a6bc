.causes { display: block; font-size: 0.85rem }
.causes > div { display: flex; align-items: center; justify-content: space-between; height: 1.8rem }
dt { width: 8.2rem; color: var(--foreground); font-weight: inherit }
dd { min-width: 2.8rem; margin: 0; font-weight: 600; text-align: end }

.track { position: relative; flex: 1; height: 100%; background: linear-gradient(var(--input) 0 0) center / 1px 100% no-repeat }
.track span { position: absolute; inset-block: 25%; left: 50%; background: var(--tone) }
.track .falling { right: 50%; left: auto }

.sum { margin-top: 0.4rem; padding-top: 0.4rem; border-top: 1px solid var(--foreground); font-weight: 700 }
.sum dt { width: auto }
