#!/usr/bin/env node
// Checks that the built site works with no connection after one visit. A page test has no service
// worker, so this drives Chromium itself: it visits once, stops the server, and starts Chromium again.
import { withSite } from "./support/chromium.mjs";

await withSite(async (site) => {
  // She sees only the first screen, in English, while she has a connection.
  await site.withTab(async (tab) => {
    await tab.visit("/?lang=en");
    await tab.shows("h1", "Read English, and keep every word you learn.");
    await tab.until("navigator.serviceWorker.getRegistration().then(it => it.active.state === 'activated')");
  });
  site.stopServing();

  let readerPath;
  await site.withTab(async (tab) => {
    await tab.visit("/add");
    await tab.type("textarea", "Goats jump.");
    await tab.click("form button.primary");
    await tab.click("#word-0");
    await tab.type(".word-card input", "cabras");
    await tab.click("#finish");
    await tab.shows(".passage .known", "jump");
    readerPath = await tab.evaluate("location.pathname");
  });

  await site.withTab(async (tab) => {
    await tab.visit("/");
    await tab.shows("#finished h3", "Goats jump");
    await tab.visit(readerPath);
    await tab.shows(".passage .note", "cabras");
    await tab.visit("/practice");
    await tab.until("document.querySelector('.choices button').disabled === false");
    await tab.click(".choices button");
    await tab.shows("#question mark", "Goats");
    await tab.click(".show");
    await tab.shows(".meaning", "cabras");
    await tab.click(".choices button");
    await tab.shows(".result", "You remembered 1 of 1 the first time.");
    await tab.visit("/words?lang=es");
    await tab.shows("h1", "Mis palabras");
    await tab.shows("td .meaning", "cabras");
    await tab.until("fetch('/icon.svg').then(response => response.ok)");
  });
});
