/* It has room for three lines of news, so that the buttons under it keep still. */
.news { flex: none; min-height: 5.4rem; padding-inline: 0.25rem }
strong { font: 1.25rem var(--font-heading) }
p { margin: 0.15rem 0 0; color: var(--muted-foreground); line-height: 1.35 }
.preview { color: #f3dcb2 }
