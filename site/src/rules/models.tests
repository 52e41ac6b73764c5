// The stock cabins, and one's own with each of the extreme lengths and widths.
pub fn odd_models() -> List<Model> {
  sizes = [(1200, 1200), (4000, 1200), (1200, 3500), (4000, 3500), (4000, 3000)]
  stock
    + sizes.map(((length, width)) => Model.own(Body { seats: 35, length, width, doorway: 1000 }))
}
