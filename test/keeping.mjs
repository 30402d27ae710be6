#!/usr/bin/env node
// Checks what the built site asks of navigator.storage, which the page tests replace with a fake.
import assert from "node:assert/strict";
import { withSite } from "./support/chromium.mjs";

const agreed = "This browser has agreed to keep your texts and words.";
const warning = "This browser may erase your texts and words, so you should save a copy.";

const browsers = [
  { name: "agrees", storage: "{ persisted: async () => false, persist: async () => (asked++, true) }", asks: 1, says: agreed },
  { name: "had agreed", storage: "{ persisted: async () => true, persist: async () => (asked++, true) }", asks: 0, says: agreed },
  { name: "refuses", storage: "{ persisted: async () => false, persist: async () => (asked++, false) }", asks: 1, says: warning },
  { name: "never answers", storage: "{ persisted: async () => false, persist: () => (asked++, new Promise(() => {})) }", asks: 1, says: warning },
  { name: "fails", storage: "{ persisted: async () => { throw new TypeError() }, persist: async () => { asked++; throw new TypeError() } }", asks: 1, says: warning },
  { name: "has no persist", storage: "{}", asks: 0, says: warning },
  { name: "has no navigator.storage", asks: 0, says: warning },
];

await withSite(async (site) => {
  for (const { name, storage, asks, says } of browsers) {
    console.log(`A browser that ${name}`);
    await site.withTab(async (tab) => {
      await tab.beforeEachLoad(`
        var asked = 0;
        delete Navigator.prototype.storage;
        ${storage ? `navigator.storage = ${storage};` : ""}
      `);
      await tab.visit("/?lang=en");
      await tab.click("nav a[href='/add']");
      await tab.type("textarea", "Goats climb steep hills.");
      assert.equal(await tab.evaluate("asked"), 0);

      await tab.click("form button.primary");
      for (const index of [0, 1, 2]) await tab.click(`#word-${index}`);
      await tab.click("nav a[href='/words']");
      await tab.shows("section .alert", says);
      assert.equal(await tab.evaluate("asked"), asks);
      assert.doesNotMatch(await tab.evaluate("document.body.innerText"), /went wrong/);

      await tab.visit("/words");
      await tab.until("document.querySelectorAll('td .standing-marked').length === 3");
      await tab.until(`asked === ${asks}`);
    }, name);
  }
});
