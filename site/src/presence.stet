// Waits for the player to leave the page, or to come back to it.

// The tab is closed or reloaded, or goes to another address.
pub fn wait_for_leaving() { await Window.wait_for(["pagehide"]) }

// This also ends when the tab is hidden, since the browser has one event for both.
pub fn wait_for_return() {
  await Window.wait_for(["visibilitychange", "focus", "pageshow"])
}
