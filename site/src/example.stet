// The lesson that a first visit opens with. It has one mistake on purpose, to show what waste is.
import ./growing/species { Stock }
import ./lesson { Cut, Lesson }

pub fn example_lesson() -> Lesson {
  Lesson {
    stock: Stock { species: :pothos, age: :mature, seed: 12 },
    cuts: [
      Cut {
        node: 26,
        note: "Young tips root fastest. Leave a finger's width of stem below the node.",
      },
      Cut { node: 23 },
      Cut {
        node: 20,
        note: "This vine is getting leggy. Cutting it back makes the parent bushier.",
      },
      Cut { node: 17 },
      Cut { node: 14, note: "The usual mistake: a pretty leaf, but only one node." },
    ],
  }
}
