import ./kitchens { rush }
import ./setup { Setup }
import ./dish

fn said(tables: [List<dish.Item>]) -> List<Text> {
  var dinner = rush(Setup.new(), tables)
  dinner.run_to_close()
  remarks(dinner).map(remark => remark.text)
}

test "a quiet night has only the order and the verdict" {
  expect said([[:mussels, :ribeye]]) == ["Order in: T1, 2 guests", "T1 served, all hot ★★★★★"]
}

test "on a rough night, the chef holds dishes back and cooks boil over" {
  lines = said(List.filled(6, [:risotto, :ribeye, :mussels]))
  expect lines.has("Chef: Hold T2's mussels!") and lines.has("Bo: I'm roasting! Walk-in!")
  expect lines.has("Ada: Out of my way! Walk-in!")
}
