import ./samples { busy_site }

test "each part of a site's report is printed in its own place" {
  expect of_sites([busy_site()]) == """
    Site  Grade   Score           Smooth  Troubled  Failed  With unexplained
    Ede   B to D  96.00 to 89.50      80        11       9                 7

    Ede: lost visits by cause
      6  no known cause (logged E1, E2) [unexplained]
      3  grid restriction [grid]

    Ede: lost visits that tried each connector
      8  connector left: grid restriction; no known cause (logged E1, E2)
      2  connector right: grid restriction

    """
}

test "a site's only lost visit is listed" {
  expect of_sites([SiteReport { ..busy_site(), failed: 1 }]).contains("lost visits by cause")
}
