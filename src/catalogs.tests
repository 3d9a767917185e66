const first: LayerId = [1; 32]
const second: LayerId = [2; 32]

// The site "shop" has two layers, and had one at "shop@monday".
fn shop() -> Catalog {
  var catalog = Catalog {}
  catalog.create("shop", none)
  catalog.push("shop", first)
  catalog.save_point("shop@monday")
  catalog.push("shop", second)
  catalog
}

test "names" {
  expect Name.of(each("shop.example", "shop@2027-01-07", "café")) is not none
  expect Name.of(each("", "a b", "a\nb", "@a", "a@", "a@b@c")) is none
  expect Site.of("a@b") is none and Point.of("a") is none
}

test "a new site starts with its template's layers, and then goes its own way" {
  var catalog = shop()
  catalog.create("copy", "shop@monday")
  catalog.push("copy", first)
  expect catalog.stack("copy") == [first, first] and catalog.stack("shop@monday") == [first]
  expect catalog.create("copy", none) fails NameError.taken("copy")
  expect catalog.create("other", "nowhere") fails NameError.unknown("nowhere")
}

test "a restore point can't be overwritten, and can be restored" {
  var catalog = shop()
  expect catalog.save_point("shop@monday") fails NameError.taken("shop@monday")
  catalog.restore("shop@monday")
  expect catalog.stack("shop") == [first]
}

test "a dropped site's restore points can bring it back, and keep its name from others" {
  var catalog = shop()
  catalog.drop("shop")
  expect catalog.stack("shop") fails NameError.unknown("shop")
  expect catalog.create("shop", none) fails NameError.has_points("shop")
  catalog.create("sho", none)
  catalog.restore("shop@monday")
  expect catalog.stack("shop") == [first]
}
