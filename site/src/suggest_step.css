.suggest { align-items: start }
.suggest > div { flex: 1 }
