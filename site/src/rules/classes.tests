fn names(by_size: BySize, dogs: [DogSize?]) -> List<Text> {
  by_size.classes_for(dogs).map(it => it.map(class => class.name(:english)) else "everyone")
}

const mixed: List<DogSize?> = [:l, none, :xs, :xl, :s, :l, :m]

test "each size that has dogs is a class, and dogs without one come last either way" {
  expect names(BySize { is_on: true }, mixed) == ["XS", "S", "M", "L", "XL", "No size"]
  expect names(BySize { is_on: true, is_largest_first: true }, mixed[..4])
    == ["XL", "L", "XS", "No size"]
  expect names(BySize { is_on: true }, []) == []
}

test "a joined class is named by its ends, even if no dog has those sizes" {
  joined = BySize { is_on: true, joins: [:s_m, :l_xl, :xs_s] }
  expect names(joined, mixed) == ["XS–M", "L–XL", "No size"]
  expect names(BySize { ..joined, is_largest_first: true }, [:s, :l]) == ["L–XL", "XS–M"]
  expect names(BySize { is_on: true, joins: Join.all.list() }, mixed) == ["XS–XL", "No size"]
}

expect names(BySize { joins: [:s_m], is_largest_first: true }, mixed) == ["everyone"]

expect Language.all.flat_map(it => [Class.sizes(:xs, :m).title(it), Class.no_size.title(it)])
  == ["Class XS–M", "No size", "Klass XS–M", "Utan storlek"]
