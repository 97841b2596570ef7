// How the names of a snapshot's types, fields and roots are printed.
import printf

// A name may hold control characters and direction marks, and each becomes U+FFFD. Names in tables
// need this too, since `unicode.format_table` would drop some of those marks.
pub fn printed(name: Str) -> Text { printf.replace_control_chars(name) }
