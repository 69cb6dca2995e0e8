test "well-known libraries are recognized by name or by path" {
  expect Libraries {}.has(
    each(
      Frame { function: "java.util.HashMap.get" },
      Frame { function: "std::vector<int>::at" },
      Frame { function: "next", file: "node_modules/express/route.js" },
      Frame { function: "get", file: `C:\py\Lib\site-packages\requests\api.py` },
      Frame { function: "abort", file: "libc.so.6" },
    )
  )
}

test "an application's code isn't taken for a library's that has a similar name" {
  expect not Libraries {}.has(
    each(
      Frame { function: "javascript.Parser.run" },
      Frame { function: "shop::core::total" },
      Frame { function: "polish", file: "src/hidden_gems/ruby.rb" },
      Frame {},
    )
  )
}

test "the sender's word overrides the lists" {
  expect Libraries {}.has(Frame { function: "total", library: true })
  expect not Libraries { extra: ["core"] }.has(Frame { function: "core::total", library: false })
}

test "the operator can add libraries" {
  libraries = Libraries { extra: ["okhttp3.", "/vendor/"] }
  expect libraries.has(Frame { function: "okhttp3.Call.execute" })
  expect libraries.has(Frame { function: "dial", file: "vendor/net/dial.go" })
  expect not libraries.has(Frame { function: "shop.okhttp3.Glue.run" })
}

test "a marker may be a Windows folder" {
  expect Libraries { extra: [`\vendor\`] }.has(Frame {
    function: "dial",
    file: `C:\shop\vendor\net.php`,
  })
}

test "any part of a file's folder, as it's written, marks it as a library's" (
  before: Text,
  marker: Marker,
  after: Text,
) {
  slash = each("/", `\`)
  folder: Marker = each(marker, "{slash}{marker}", "{marker}{slash}")
  file = "{before}{folder}{after}{slash}net.php"
  expect Libraries { extra: [folder] }.has(Frame { function: "dial", file })
}
