.spells li div { white-space: normal }
.spells li button { flex: none }
.effect p { margin: 0 }
