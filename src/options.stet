// The options in a request's query.
import error
import url
import server/http
import server/owned

// A record that's read from the query, or a tuple of them.
pub trait Options reads { names() -> List<Text> }

every tuple type is Options {
  fn names() -> List<Text> {
    var all = List<Text>()
    for part<F> in Self { all.append(F.names()) }
    all
  }
}

every record of Any is Options {
  fn names() -> List<Text> {
    var all = List<Text>()
    for part in Self { all.push(part.name) }
    all
  }
}

// Reads a list's `after` and `limit` from the query string.
pub type Paging = owned.Wanted<100>

// The library keeps its fields private.
owned.Wanted<most> is Options {
  fn names() -> List<Text> { ["after", "limit"] }
}

// A handler's input that refuses a query with anything but T's options, or with an empty one. The
// library would ignore the first, and take the second for none, as if it weren't there.
pub type Only<T> {}

pub Only<T: Options> is http.Input {
  source = :request
  fn read(request: http.Request, _name: Str) -> Only<T> {
    check_query(request.target().cut('?').1 else "", T.names())
    Only<T> {}
  }
}

fn check_query(query: Str, names: [Text]) {
  for given in url.parse_query(query) {
    if not names.has(given.name) {
      fail error.with_field(error.bad_request("isn't an option of this route"), given.name)
    }

    // An empty `after` asks for the first page.
    if given.value.is_empty() and given.name != "after" {
      fail error.with_field(error.bad_request("needs a value"), given.name)
    }
  }
}
