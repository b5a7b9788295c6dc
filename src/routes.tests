import ./comparison { Comparison }
import ./naming { name_of_match }
import ./recording { ms, run_of }

// Says whom each outside function worked for. The user's file is job.py.
fn roles_of(lines: [Text]) -> List<Text> {
  compared = Comparison(run_of(lines), run_of(lines))
  (_, routes) = of_both(compared, Set.of(["job.py"]))
  var roles = List<Text>()
  for position, role in routes.roles {
    name = compared.after.profile.functions[position].site.name
    match role {
      :mine => {}
      :sealed(_) => roles.push("{name} is sealed")
      :open(payer) => roles.push("{name} works for {payer_name(payer, routes, compared)}")
    }
  }

  roles
}

fn payer_name(payer: Payer, routes: Routes, compared: Comparison) -> Text {
  match payer {
    :nobody => "nobody"
    :prepaid => "prepaid"
    :part(part) => "{name_of_match(part.owner, compared)}>{name_of_match(part.callee, compared)}"
    :pot(pot) => routes.pots[pot].ways
      .map(way => "{payer_name(way.payer, routes, compared)} {way.waited / ms}")
      .join(" or ")
  }
}

test "outside code is sealed unless it can lead back to mine" {
  expect roles_of(["main lib:sort:1 lib:key:2 price lib:fetch:3 1 10", "main lib:log:4 1 10"])
    == ["sort works for main>sort", "key works for main>sort", "fetch is sealed", "log is sealed"]
}

test "code that's reached by several paths has one payer, if they all start in one part" {
  roles = roles_of([
    "main lib:a:1 lib:b:2 lib:d:4 price 1 10",
    "main lib:a:1 lib:c:3 lib:d:4 lib:a:1 1 10",
  ])
  expect roles.size == 4 and roles.all(role => role.ends_with(" works for main>a"))
}

test "two parts of one function are two ways" {
  roles = roles_of(["main lib:a:1 lib:c:3 price 1 10", "main lib:b:2 lib:c:3 price 1 30"])
  expect roles.has("c works for main>a 10 or main>b 30")
}

test "a call with none of my functions running is a way too" {
  expect roles_of(["lib:run:1 lib:wrap:2 main 1 10", "lib:run:1 lib:wrap:2 main lib:wrap:2 f 1 30"])
    == ["run works for nobody", "wrap works for nobody 40 or main>wrap 30"]
  expect roles_of(["lib:wrap:2 1 5", "lib:wrap:2 f 1 10", "main lib:wrap:2 f 1 30"])
    == ["wrap works for main>wrap 30 or nobody 10"]
}

test "an outside recursion is one pot, whichever member it's entered by" {
  roles = roles_of(["f lib:a:1 lib:b:2 price 1 10", "g lib:b:2 lib:a:1 1 30"])
  expect roles.size == 2
  expect roles.all(role => role.ends_with("f>a 10 or g>b 30") or role.ends_with("g>b 30 or f>a 10"))
}
