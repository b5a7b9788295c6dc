import ./main { brief, run_main }
import ./recording { run_of }

with main

// Which files are mine

test "a path selects its file, or those under its folder, with or without a final slash" {
  (path, file) = each(
    ("job.py", "job.py"),
    ("/srv/shop", "/srv/shop/views.py"),
    ("/srv/shop", "/srv/shop/cart/tax.py"),
    ("/", "/srv/shop/views.py"),
    (`C:\shop`, `C:\shop\cart\tax.py`),
    ("café", "café/menu.py"),
  )
  expect selects("{path}{each("", "/", "//")}", file)
}

test "a path doesn't select what only starts like it, or is spelled another way" {
  (path, file) = each(
    ("/srv/shop", "/srv/shopkit/tax.py"),
    ("lib/lo", "lib/log.py"),
    ("job.py", "/srv/job.py"),
    ("./job.py", "job.py"),
    ("/", "job.py"),
  )
  expect not selects("{path}{each("", "/")}", file)
}

expect not selects("", "/srv/job.py")
expect not selects("~", "~")

test "installed packages are only selected by a path that leads into their folder" {
  packages = each("site-packages", "dist-packages")
  file = "/srv/.venv/{packages}/web/app.py"
  expect not selects(each("/", "/srv", "/srv/.venv/"), file)
  expect selects("/srv/.venv/{packages}", file)
  expect selects("/srv/.venv/{packages}/web", file)
  expect not selects("/srv/{packages}", "/srv/{packages}/web/{packages}/app.py")
  expect selects("/srv", "/srv/my-{packages}/app.py")
  expect selects("/srv", "/srv/{packages}")
}

test "a file that's matched with one of mine is mine, even if they share no function" {
  before = run_of(["/41/app/job.py:main:1 /41/lib/db.py:fetch:1 1 10"])
  after = run_of(["/42/app/job.py:start:1 /42/lib/db.py:fetch:1 1 10"])
  path: Text = each("/41/app/job.py", "/42/app/job.py")
  expect my_files(before, after, [path]) == Set.of(["/41/app/job.py", "/42/app/job.py"])
}

test "every path has to select a file, though one run is enough" {
  before = run_of(["main old.py:f:1 /env/site-packages/web.py:get:1 1 10"])
  after = run_of(["main new.py:f:1 1 10"])
  expect my_files(before, after, ["old.py", "new.py", "new.py/"]) == Set.of(["old.py", "new.py"])
  expect my_files(before, after, ["jo", "job.py", "/env"]) fails Unused { paths: ["jo", "/env"] }
}

test "a path that selects no file is named, and there's no report" {
  job: List<Text> = ["main lib/log.py:debug:1 60 60"]
  expect run_main(job, job, "--mine job.py --mine lib/lo --mine jo") == 2
  expect Log.lines
    == ["where-time-went: no file in either profile is selected by --mine lib/lo or --mine jo"]
  expect Stdout.out == ""
}

test "a library isn't mine because its file is named like one that I stopped using" {
  summarize = "app/job.py:main:1 app/job.py:summarize:3"
  fetch = "app/job.py:main:1 app/job.py:fetch:5"
  output = brief(
    [
      "{summarize} 1 700",
      "{summarize} app/helpers/__init__.py:note:1 app/helpers/__init__.py:__init__:3 1 0",
      "{fetch} 1 300",
      "{fetch} app/utils.py:cached:1 1 0",
    ],
    [
      "{summarize} 1 700",
      "{summarize} lib/logging/__init__.py:warning:1 1 300",
      "{summarize} lib/logging/__init__.py:warning:1 lib/logging/__init__.py:__init__:4 1 500",
      "{fetch} 1 300",
      "{fetch} lib/web/utils.py:download:1 1 200",
    ],
    "--mine app",
  )
  expect output == """
     1.000 s  before
     2.000 s  after
    +1.000 s  difference (+100.0%)

    +0.800 s  1. summarize (app/job.py:3): costs more per call
    +0.200 s  2. fetch (app/job.py:5): costs more per call
    +0.000 s  everything else

    """
}

// Scripts that were left out

fn hint_for(path: Str) -> Text {
  "where-time-went: {path} spans a run but isn't counted as yours; if it is, add --mine {path}"
}

test "a script that --mine left out is named on standard error" {
  script = "~:exec:0 job.py:<module>:1"
  output = brief(
    ["{script} /project/store.py:save:1 1 900", "{script} load 1 100"],
    ["{script} /project/store.py:save:1 1 900", "{script} load 1 500"],
    "--mine /project",
  )
  expect output == """
     1.000 s  before
     1.400 s  after
    +0.400 s  difference (+40.0%)

    +0.400 s  everything else

    """
  expect Log.lines == [hint_for("job.py")]
}

// A run of 2 s, of which `outside` ms are around the script, and `idle` ms are in an import.
fn scripted(file: Str, outside: Int, idle: Int) -> List<Text> {
  [
    "~:exec:0 1 {outside}",
    "~:exec:0 {file}:<module>:1 app/store.py:save:1 1 {2000 - outside - idle}",
    "~:exec:0 {file}:<module>:1 lib/chart.py:<module>:1 1 {idle}",
  ]
}

test "just the scripts that aren't mine and span a run are named, if none's charge changed" {
  files = each(
    ("job.py", "job.py"),
    ("old.py", "new.py"),
    ("<string>", "job.py"),
    ("job.py", "app/job.py"),  // These are matched, so both are mine.
  )
  outside = each((10, 10), (10, 11), (11, 10), (11, 11))
  change = each(-51, -50, 50, 51)
  before = scripted(files.0, outside.0, 100)
  after = scripted(files.1, outside.1, 100 + change + outside.0 - outside.1)
  options = "--mine app --noise 50ms {each("", "--brief")}"
  expect run_main(before, after, options) == 0
  expect not Stdout.out.contains("--mine")

  var expected = Set<Text>()
  if change.abs() > 50 and files.1 != "app/job.py" {
    if outside.0 == 10 and files.0 != "<string>" { expected.add(hint_for(files.0)) }
    if outside.1 == 10 { expected.add(hint_for(files.1)) }
  }

  expect Log.lines == expected.keys()
}
