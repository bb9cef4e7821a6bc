// The three trends, as the page names them.

pub table Series | label: Str {
  reported       | "As reported"
  steady         | "Reported throughout"
  estimated      | "Gaps estimated"
}
