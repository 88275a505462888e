import time { Date }
import ./catalog { Catalog }
import ./problems { Problem }
import ./tables { Source }
import ./units { Measure }

// The tests take place in March 2027.
pub fn day(number: Int) -> Date {
  Date.of(2027, 3, 1)?.plus_days(number - 1) else panic("the test's day is near March 2027")
}

pub fn measure(text: Str) -> Measure {
  Measure.parse(text) else panic("the test's measure is valid")
}

pub fn catalog_of(rows: Str) -> Catalog {
  var mistakes = List<Problem>()
  text = "ingredient,case,keeps,density,pieces,also\n{rows}"
  foods = catalog.read_catalog(Source { name: "catalog", text }, edit mistakes)
  expect mistakes == []
  foods
}
