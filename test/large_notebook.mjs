#!/usr/bin/env node
// Practices and joins words with 2,000 items, 300 joins, 100 separations and 110,000 words of text,
// and prints how long each step takes. The limits leave room for a busy machine, and are there to
// catch work that grows with items × words.
import assert from "node:assert/strict";
import { withSite } from "./support/chromium.mjs";

let seed = 1;
const random = () => (seed = (seed * 48271) % 2147483647) / 2147483647;
const syllables = ["ba", "ko", "mi", "tu", "ra", "lo", "ne", "vi", "pa", "zu"];
const vocabulary = Array.from({ length: 7000 }, (_, at) => [...String(at)].map((digit) => syllables[digit]).join("") + "k");

// As in English, a few words are very common.
const anyWord = () => vocabulary[Math.floor(vocabulary.length ** random()) - 1];
const sentence = () => `Then ${Array.from({ length: 9 }, anyWord).join(" ")} too.`;
const texts = Object.fromEntries(
  Array.from({ length: 10 }, (_, at) => [`text${at}`, { title: `Text ${at}`, body: Array.from({ length: 1000 }, sentence).join(" ") }]),
);

// The first phrase is the worst to ask: it's in every sentence, and its pieces are never adjacent.
const marked = vocabulary.slice(5200);
const phrases = [["then", "too"], ...Array.from({ length: 199 }, (_, at) => [vocabulary[at % 20], vocabulary[at + 20]])];
const subjects = [...phrases.map((phrase) => ({ phrase })), ...marked.map((word) => ({ word }))];
const joins = Array.from({ length: 300 }, (_, at) => ({ form: vocabulary[1000 + at], other: vocabulary[2000 + (at % 200)] }));
const separations = vocabulary.slice(1000, 1100).map((word) => ({
  split: [`${word}ing`],
  sides: { ticked: [`${word}ing`], others: [word, `${word}s`, `${word}ed`] },
}));
const copy = {
  texts,
  notebook: {
    words: { marked, known: vocabulary.slice(0, 5000), grouping: { splits: separations.map((made) => made.split), separations, joins } },
    meanings: { by_form: Object.fromEntries(marked.map((word) => [word, "un significado"])) },
    phrases: { all: phrases.map((pieces, at) => [pieces, { meaning: "una frase", widest_gap: at === 0 ? 9 : 1 }]) },
    schedule: { all: subjects.map((subject, at) => [subject, { successes: 1, due: at % 400 }]) },
  },
};

await withSite(async (site) => {
  await site.withTab(async (tab) => {
    const timed = async (name, limitMs, step) => {
      const began = performance.now();
      await step();
      await tab.evaluate("new Promise(requestAnimationFrame)");
      const took = Math.round(performance.now() - began);
      console.log(`${name}: ${took} ms`);
      assert.ok(took < limitMs, `${name} took ${took} ms`);
    };

    await tab.visit("/words?lang=en");
    await tab.until("document.querySelector('input[type=file]') !== null");
    await timed("opening the copy", 20_000, async () => {
      await tab.openCopy(copy);
      await tab.shows(".due-count", "2,000");
    });

    await timed("opening Practice", 5000, async () => {
      await tab.click("nav a[href='/practice']");
      await tab.shows("h2", "2,000 are due today");
    });
    await timed("starting a round", 15_000, async () => {
      await tab.click(".choices button");
      await tab.shows("#question mark", "Then");
    });
    for (let left = 1999; left >= 1990; left--) {
      await timed("showing a meaning", 3000, () => tab.click(".show"));
      await timed("answering", 3000, async () => {
        await tab.click(".choices button");
        await tab.shows(".due-count", left.toLocaleString("en"));
      });
    }
    await tab.shows(".result", "You remembered 10 of 10 the first time.");

    const joinWith = async (other) => {
      await tab.click("#same-word");
      await tab.type("#join input", other);
      await tab.click("#join button");
      await tab.until("[...document.querySelectorAll('[role=alertdialog] button')].find(it => it.textContent === 'Join').click(), true");
    };
    await timed("opening My texts", 15_000, async () => {
      await tab.click("nav a[href='/']");
      await tab.shows(".totals .known b", "4,700");
    });
    await tab.click("h3 a");
    await timed("tapping a word", 3000, () => tab.click(".word.marked:not(.in-phrase)"));
    for (const letter of "otra") await timed("typing a letter", 3000, () => tab.type(".word-card input", letter));
    await timed("joining beside a text", 15_000, async () => {
      await joinWith(marked.at(-1));
      await tab.shows(".due-count", "1,989");
    });
    await timed("loading My texts afresh", 20_000, async () => {
      await tab.visit("/");
      await tab.shows(".totals .marked b", "1,999");
    });
  });
});
