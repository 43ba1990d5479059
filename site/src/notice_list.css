.notices li { border-inline-start: 4px solid var(--hi-vis); padding-inline-start: 0.75rem }
.notices li :is(b, small) { white-space: normal; overflow-wrap: anywhere }
.notices li button { flex: none }
