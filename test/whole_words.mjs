#!/usr/bin/env node
// Checks that no screen cuts a word of up to 14 letters, hides part of one, or scrolls sideways. She
// learns spelling from what she sees. A page test can't measure one word of a line, so this does.
import assert from "node:assert/strict";
import { withSite } from "./support/chromium.mjs";

// These are among the widest real words of their size.
const body = "Although recommendation commonwealths, acknowledgment. Accomplishment misunderstands steep.";
const meanings = {
  steep: "empinado, que sube mucho como el cerro de mi casa",
  recommendation: "recomendación, ".repeat(20),
  commonwealths: "x".repeat(100),
};

// My words also gets the widest letters at every size, and a word that's too long for any line.
const extremes = [...Array.from({ length: 14 }, (_, at) => "m".repeat(at + 1)), "w".repeat(14), "long".repeat(30)];

const copy = (marked) => ({
  texts: { one: { title: "Recommendation", body } },
  notebook: {
    words: { marked, known: ["acknowledgment", "acknowledgments"] },
    meanings: { by_form: meanings },
    phrases: { all: [[["accomplishment", "misunderstands"], { meaning: "dos palabras largas" }]] },
  },
});

// This runs in the page.
function faults() {
  const found = [];
  const texts = document.createTreeWalker(document.querySelector("dialog") ?? document.querySelector("main"), NodeFilter.SHOW_TEXT);
  while (texts.nextNode()) {
    const text = texts.currentNode;
    if (!text.parentElement.closest("td, #join, [role=alertdialog], [lang=en]:not(html)")) continue;

    // An open dialog adopts the toasts, which are drawn outside its box.
    if (text.parentElement.closest(".toasts")) continue;

    for (const { 0: word, index } of text.data.matchAll(/\p{L}+/gu)) {
      const range = new Range();
      range.setStart(text, index);
      range.setEnd(text, index + word.length);
      const parts = [...range.getClientRects()];
      if (word.length <= 14 && new Set(parts.map((part) => part.top)).size > 1) found.push(`${word} is cut`);

      // A long tip, or a long meaning under a text, is shortened on purpose.
      if (text.parentElement.closest(".tip, .note")) continue;
      for (let box = text.parentElement; box; box = box.parentElement) {
        const clips = box === document.documentElement || getComputedStyle(box).overflowX !== "visible";
        const edge = box.getBoundingClientRect().right + 1;
        if (clips && parts.some((part) => part.right > edge)) found.push(`${word} is partly hidden`);
      }
    }
  }

  const scrolls = (box) => box === document.documentElement || /auto|scroll/.test(getComputedStyle(box).overflowX);
  if ([...document.querySelectorAll("*")].some((box) => scrolls(box) && box.scrollWidth > box.clientWidth)) {
    found.push("it scrolls sideways");
  }
  return [...new Set(found)].join(", ");
}

await withSite(async (site) => {
  await site.withTab(async (tab) => {
    const found = [];
    const check = async (screen) => {
      for (const width of [360, 412, 580, 768, 769, 1200]) {
        await tab.resize(width, 740);
        await tab.evaluate("Promise.allSettled(document.getAnimations().map(it => it.finished)).then(() => new Promise(requestAnimationFrame))");
        const here = await tab.evaluate(`(${faults})()`);
        if (here !== "") found.push(`${screen}, ${width} wide: ${here}`);
      }
    };
    const addMarks = async (marked) => {
      await tab.visit("/words?lang=en");
      await tab.openCopy(copy(marked));
      await tab.until("document.body.innerText.includes('The copy was added.')");
    };

    await addMarks(["although", "steep", "recommendation", "recommendations", "commonwealths"]);
    for (const language of ["en", "es"]) {
      if (language === "es") await tab.visit("/words?lang=es");
      await tab.click("nav a[href='/']");
      await tab.until("document.querySelector('.tip') !== null");
      await check(`My texts (${language})`);

      await tab.click("h3 a");
      await tab.click("#word-1");
      await tab.shows(".word-card h2", "recommendation");
      await check(`A text and a card (${language})`);

      await tab.click("#same-word");
      await tab.click("#join button");
      await tab.until("document.querySelector('#join .alert') !== null");
      await check(`A join that's refused (${language})`);
      await tab.type("#join input", "acknowledgment");
      await tab.click("#join button");
      await tab.until("document.querySelector('dialog').textContent.includes('acknowledgments')");
      await check(`A join's question (${language})`);
      await tab.click("dialog button");
      await tab.until("document.querySelector('dialog') === null && document.querySelector('#join') !== null");

      await tab.click("nav a[href='/practice']");
      await tab.click(".choices button");
      await tab.shows("#question mark", "Accomplishment");
      await check(`A question (${language})`);

      await tab.click("nav a[href='/words']");
      await tab.click("td .name");
      await tab.shows("dialog h2", "accomplishment misunderstands");
      await check(`A card in My words (${language})`);
    }

    await addMarks(extremes);
    for (const language of ["en", "es"]) {
      await tab.visit(`/words?lang=${language}`);
      await tab.until("document.querySelectorAll('td .name').length === 22");
      await check(`My words (${language})`);
    }

    assert.ok(found.length === 0, found.join("\n"));
  });
});
