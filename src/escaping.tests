import ./spans

test "a name is simple exactly when the library leaves it as it is" {
  marks = ["", "-", "_", ".", "/", " ", "#", "a", "1", "D"]
  for first in ["A", "z", "0", "I", "="] {
    for second in marks {
      for third in marks {
        name = "{first}{second}{third}1"
        var names = Names.new()
        for each in ["I", name] { names.push(each, spans.Spans.whole(each), 1) }
        expect is_simple(name) == (escaped(name) == name) and are_simple(names) == is_simple(name)
      }
    }
  }
}
