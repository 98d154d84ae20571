test isolated {
  "40 Columns", :left_to_right                 => "40 Columns"
  "40 Columns", :right_to_left                 => "\u{2066}40 Columns\u{2069}"
  "رضا عباسی", :right_to_left                  => "رضا عباسی"
  "۴۰ ستون", :left_to_right                    => "\u{2067}۴۰ ستون\u{2069}"
  "12 - 13", :right_to_left                    => "\u{2066}12 - 13\u{2069}"
  "Sadiq\u{202e}", :left_to_right              => "Sadiq"
  "\u{200f}\u{2069}A\u{2029}B", :right_to_left => "\u{2066}A B\u{2069}"

  // A mark after the first letter may be there to place the punctuation, and a joiner is spelling.
  "زبان C++\u{200e}", :right_to_left           => "\u{2067}زبان C++\u{200e}\u{2069}"
  "نگاره\u{200c}ها", :left_to_right            => "\u{2067}نگاره\u{200c}ها\u{2069}"
}
