/* It reads as the toolbar's last row. */
.sharing { display: flex; flex-wrap: wrap; gap: 0.25rem 0.5rem; align-items: center; margin-top: -0.5rem }
button { gap: 0.25rem; padding-inline: 0.25rem }
span { color: #f3dcb2 }
textarea { width: 100%; min-height: 0; outline-offset: -2px; word-break: break-all }
