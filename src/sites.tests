test "sites are told apart and ordered by their bytes, and can't control the terminal" {
  var sites = Sites()
  comments = [
    concat(["a", [255]]),
    concat(["a", [254]]),
    concat(["é"]),
    concat(["a", [27]]),
    concat(["Z"]),
  ]
  for index, comment in comments {
    sites.add_killing(comment, Tally { objects: index + 1, bytes: 8 })
  }

  expect sites.killing_table(10) == """
    Sites that killed the most bytes
    events  objects  bytes  site
         1        5      8  Z
         1        4      8  a\u{fffd}
         1        2      8  a\u{fffd}
         1        1      8  a\u{fffd}
         1        3      8  é

    """
}

// For src/memory.tests.
pub fn footprint(sites: Sites) -> Int {
  sites.sites.size + sites.ids.size + sites.birthplaces.items.size + sites.name.size
}
