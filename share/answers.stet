// What a member can say about a shift.

pub table Mark | label: Str {
  free         | "Free"
  pinch        | "In a pinch"
  impossible   | "Impossible"
}
