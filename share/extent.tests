import ./samples { paintings_shaped }

fn counted(shape: Str, binding: Binding) -> Extent { extent_of(paintings_shaped(shape), binding) }

test counted {
  "", :loose                => Extent { pages: 2, blanks: 0, gatherings: 0 }
  "", :up_to_4              => Extent { pages: 4, blanks: 2, gatherings: 1 }
  "111211O1", :up_to_4      => Extent { pages: 16, blanks: 5, gatherings: 2 }
  "111211O1", :up_to_2      => Extent { pages: 16, blanks: 5, gatherings: 3 }
  "2".repeat(300), :up_to_4 => Extent { pages: 1200, blanks: 598, gatherings: 300 }
}
