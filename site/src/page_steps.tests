// The steps that several files of page tests share.
import json
import test_tabs { BrowserTab, css }

pub fn add_servers(tab: BrowserTab, servers: Str) {
  tab.type("Add your servers", servers)
  tab.press("enter")
}

pub fn saved_servers(tab: BrowserTab) -> List<Text> {
  stored = tab.stored(:local, "my-servers") else return []
  json.decode<Map<Text, List<Text>>>(stored).get("entries") else []
}

// Returns the summary's last figure, such as "2 of 3".
pub fn verified_hops(tab: BrowserTab) -> Text? { tab.texts(css(".summary dd")).last() }
