import ./recording { run_of }

test "a path selects its file, or those under its folder, with or without a final slash" {
  (path, file) = each(
    ("job.py", "job.py"),
    ("/srv/shop", "/srv/shop/views.py"),
    ("/srv/shop", "/srv/shop/cart/tax.py"),
    ("/", "/srv/shop/views.py"),
    (`C:\shop`, `C:\shop\cart\tax.py`),
    ("café", "café/menu.py"),
  )
  expect selects("{path}{each("", "/", "//")}", file)
}

test "a path doesn't select what only starts like it, or is spelled another way" {
  (path, file) = each(
    ("/srv/shop", "/srv/shopkit/tax.py"),
    ("lib/lo", "lib/log.py"),
    ("job.py", "/srv/job.py"),
    ("./job.py", "job.py"),
    ("/", "job.py"),
  )
  expect not selects("{path}{each("", "/")}", file)
}

expect not selects("", "/srv/job.py")
expect not selects("~", "~")

test "installed packages are only selected by a path that leads into their folder" {
  packages = each("site-packages", "dist-packages")
  file = "/srv/.venv/{packages}/web/app.py"
  expect not selects(each("/", "/srv", "/srv/.venv/"), file)
  expect selects("/srv/.venv/{packages}", file)
  expect selects("/srv/.venv/{packages}/web", file)
  expect not selects("/srv/{packages}", "/srv/{packages}/web/{packages}/app.py")
  expect selects("/srv", "/srv/my-{packages}/app.py")
  expect selects("/srv", "/srv/{packages}")
}

test "a file that's matched with one of mine is mine, even if they share no function" {
  before = run_of(["/41/app/job.py:main:1 /41/lib/db.py:fetch:1 1 10"])
  after = run_of(["/42/app/job.py:start:1 /42/lib/db.py:fetch:1 1 10"])
  path: Text = each("/41/app/job.py", "/42/app/job.py")
  expect my_files(before, after, [path]) == Set.of(["/41/app/job.py", "/42/app/job.py"])
}

test "every path has to select a file, though one run is enough" {
  before = run_of(["main old.py:f:1 /env/site-packages/web.py:get:1 1 10"])
  after = run_of(["main new.py:f:1 1 10"])
  expect my_files(before, after, ["old.py", "new.py", "new.py/"]) == Set.of(["old.py", "new.py"])
  expect my_files(before, after, ["jo", "job.py", "/env"]) fails Unused { paths: ["jo", "/env"] }
}
