import system { FakeLog, FakeStdout }

test "the demo explains two shoppers, and drops nobody" {
  var stdout = FakeStdout.new()
  code = with Console = edit stdout, Log = FakeLog.new() { main() }
  expect code == 0
  expect stdout.out.utf8_lossy().trim_end() == """
    Shopper 7:
    wallet is off by default, as prerequisite checkout isn't met
      prerequisite checkout: not met, as it's one_page and not express
    checkout is one_page by rule "one-page"
      rule "staff": condition staff doesn't hold
      rule "one-page": matched; bucket 1644 of layer designs belongs to one-page

    Shopper 10:
    wallet is on by rule "ramp"
      prerequisite checkout: met, as it's express
      rule "ramp": matched; rollout bucket 552, where 10.00% takes those below 1000
    checkout is express by rule "express"
      rule "staff": condition staff doesn't hold
      rule "one-page": outside experiment one-page; bucket 4298 of layer designs belongs to express
      rule "express": matched; bucket 4298 of layer designs belongs to express

    The wallet widens to 50%: from 278 shoppers to 1478, with 0 dropped
    One-page grows to 40%: from 1992 shoppers to 3982, with 0 dropped
    Express can't grow to 70%: that needs 40.00% more of the layer, but only 30.00% is free
    """
}
