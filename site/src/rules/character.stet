// `weight` is how deep a valley they make, and `reflex` is the seconds from seeing to grabbing.
pub table Character | title: Str | weight: F64 | reach: F64 | reflex: F64 | has_pocket: Bool {
  gran              | "Gran"     | 10.0        | 62.0       | 0.55        | true
  walt              | "Walt"     | 14.0        | 72.0       | 0.6         | true
  pip               | "Pip"      | 7.5         | 58.0       | 0.3         | true
  cat               | "The cat"  | 5.0         | 54.0       | 0.12        | false
}
