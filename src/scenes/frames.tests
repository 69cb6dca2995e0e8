// Scenes about which differences in a frame's text part two crashes.
import json
import net
import server/scenarios { close, send_sigterm, start }
import ./helpers {
  address, ask, counts, crash, crash_in, details, frame, frame_in, land, land_all, places,
  status_of, with_server,
}

with scenarios

test "crashes that differ only in line numbers and addresses land together" {
  with_server(() => {
    for frames in [
      `{"function":"total","file":"cart.c","line":12,"address":"0x4005d0"}`,
      `{"function":"total+0x2f","file":"/build/7/cart.c","line":97}`,
    ] {
      expect land(crash_in(frames, error: "SIGSEGV")) == 1
    }
  })
}

test "crashes land together if their positions are written as by Apple's, .NET's or MSVC's tools" {
  (one, another) = each(
    (`{"function":"total + 28"}`, `{"function":"total + 44"}`),
    (
      `{"function":"Total","file":"Cart.cs:line 42"}`,
      `{"function":"Total","file":"Cart.cs:line 57"}`,
    ),
    (`{"function":"total","file":"cart.cpp(42)"}`, `{"function":"total","file":"cart.cpp(57)"}`),
  )
  with_server(() => {
    for frames in [one, another] { expect land(crash_in(frames)) == 1 }
  })
}

test "bare addresses neither part one crash nor join two" {
  with_server(() => {
    expect land(crash("[0x4005d0] total [0x400700] main")) == 1
    expect land(crash("[0x4005d0] save [0x400700] main")) == 2
    expect land(crash("00007ff6a1b2c3d4 total main")) == 1
  })
}

test "an address with an offset, or beside a name, doesn't pass for the application's call" {
  with_server(() => {
    for first in [
      "7ff6a1b2c3d4+0x1c",
      "7ff7c2b2c3d4+0x1c",
      "<unknown> [0x4005d0]",
      "?? [0x4005d0]",
      "[0x7f3a] std::abort",
      "00007ff6a1b2c3d4 std::terminate",
    ] {
      expect land(crash_in("{frame(first)},{frame("total")}")) == 1
    }

    expect places() == ["total"] and details("SHOW 1").summary.variants == 3
    _ = ask("FIX 1 1.1")
    expect land(crash_in("{frame("[0x7f4b] std::abort")},{frame("total")}", "1.1")) == 1
    expect status_of(1) == "reopened 1.1" and details("SHOW 1").summary.variants == 3
  })
}

test "a name is the same with an address before it or after" {
  with_server(() => {
    functions = ["price [0x4005d0]", "00007ff6a1b2c3d4 price", "price", "operator[]", "b6f3a1c4"]
    expect functions.map(function => land(crash_in(frame(function)))) == [1, 1, 1, 2, 3]
    expect places() == ["price", "operator[]", "b6f3a1c4"]
    expect details("SHOW 1").summary.variants == 1
  })
}

test "a ? in a folder doesn't hide the file's name" {
  with_server(() => {
    expect land(crash_in(frame_in("run", `\\?\C:\shop\cart.py`))) == 1
    _ = ask("FIX 1 1.0")
    expect land(crash_in(frame_in("run", `\\?\C:\shop\login.py`))) == 2
      and status_of(1) == "fixed 1.0"
    for file in [`C:\shop\cart.py`, "/srv/what?/cart.py"] {
      expect land(crash_in(frame_in("run", file))) == 1
    }

    expect land(crash_in(frame_in(none, `\\?\C:\shop\a.js`))) == 3
    expect places() == ["run (cart.py)", "run (login.py)", "<anonymous> (a.js)"]
  })
}

test "a ? that doesn't end a folder begins a query" {
  with_server(() => {
    for file in [
      "app.js",
      "app.js?v=3",
      "https://shop.example/app.js?/v3",
      "./app.js?./loader/index.js",
      `\\?\C:\shop\app.js?v=3`,
    ] {
      expect land(crash_in(frame_in("run", file))) == 1
    }

    expect places() == ["run (app.js)"] and details("SHOW 1").summary.variants == 1
  })
}

test "crashes that differ only in library frames land together" {
  with_server("--library okhttp3.", () => {
    expect land_all(["fetch main", "java.net.URL.open okhttp3.Call.run fetch main"]) == [1, 1]
  })
}

test "crashes in anonymous functions are told apart by their files, and shown with them" {
  router = `{"function":"next","file":"node_modules/router/route.js"}`
  with_server(() => {
    for i, file in ["cart.js", "login.js", "search.js"] {
      own = json.object().put("file", file).put("line", 3).finish()
      expect land(crash_in("{own},{router}")) == i + 1
    }

    for frames in [
      `{"file":"cart.js","line":40}`,
      `{"file":"libfoo.so","address":"0x1f"},{"function":"??"},{"file":"cart.js","line":3}`,
    ] {
      expect land(crash_in("{frames},{router}")) == 1
    }

    expect places()
      == ["<anonymous> (cart.js)", "<anonymous> (login.js)", "<anonymous> (search.js)"]
  })
}

test "placeholders for a name neither join different crashes nor part one" {
  with_server(() => {
    for site in ["total", "login", "search"] { _ = land(crash("<unknown> {site} <unknown> main")) }

    expect counts() == [(1, 1), (2, 1), (3, 1)]
    expect land(crash("total main")) == 1

    for function in ["", "<anonymous>", "(anonymous)", "?", "<unknown>"] {
      expect land(crash_in(frame_in(function, "cart.js"))) == 4
    }

    summary = details("SHOW 4").summary
    expect summary.variants == 1 and summary.at == "<anonymous> (cart.js)"
    expect land(crash_in(`{"function":"??","file":"cart.js"}`)) == 5
  })
}

test "files with one name in different folders look alike, and a ? may be misread" {
  with_server(() => {
    files = ["cart/views.py", "login/views.py", "/srv/wh?t/cart.py", "app.js?/v3"]
    expect files.map(file => land(crash_in(frame_in("get", file)))) == [1, 1, 2, 3]
    expect places() == ["get (views.py)", "get (wh)", "get (v3)"]
    expect details("SHOW 1").summary.variants == 1
  })
}

test "an application in site-packages passes for a library, unless its frames say otherwise" {
  files = ["site-packages/shop/cart.py", "site-packages/shop/login.py"]
  with_server(() => {
    expect files.map(file => land(crash_in("{frame_in("get", file)},{frame("main")}"))) == [1, 1]
    for i, file in files {
      own = json.object().put("function", "get").put("file", file).put("library", false).finish()
      expect land(crash_in("{own},{frame("main")}")) == i + 2
    }

    expect places() == ["main", "get (cart.py)", "get (login.py)"]
    expect details("SHOW 1").summary.variants == 2
  })
}

test "a new --library leaves old groups as they are, so a known bug may start another" {
  with_server(() => {
    expect land(crash("okhttp3.Call.run fetch")) == 1
    before = ask("SHOW 1")

    close("app")
    send_sigterm()
    start(["--listen", address, "--library", "okhttp3."])
    expect land(crash("okhttp3.Call.run fetch")) == 2
    expect places() == ["okhttp3.Call.run", "fetch"] and ask("SHOW 1") == before
  })
}
