#!/usr/bin/env node
// Answers the Screenshots port in photo.tests (stet doc TESTS.port). A test can save a screenshot but
// can't open one, so this decodes the PNG, and leaves all of the judging to the test.
import { readFileSync } from "node:fs";
import { createInterface } from "node:readline";
import { inflateSync } from "node:zlib";

function paeth(left, up, corner) {
  const guess = left + up - corner;
  const [toLeft, toUp, toCorner] = [left, up, corner].map((it) => Math.abs(guess - it));
  return toLeft <= toUp && toLeft <= toCorner ? left : toUp <= toCorner ? up : corner;
}

const filters = [() => 0, (left) => left, (_, up) => up, (left, up) => (left + up) >> 1, paeth];

// It reads only what Chromium writes: eight bits a channel, RGB or RGBA, and no interlacing.
function decode(png) {
  const [width, height] = [png.readUInt32BE(16), png.readUInt32BE(20)];
  const channels = { 2: 3, 6: 4 }[png[25]];
  if (png[24] !== 8 || !channels || png[28] !== 0) throw new Error("that isn't a plain PNG");

  const chunks = [];
  for (let at = 8; at < png.length; at += png.readUInt32BE(at) + 12) {
    if (png.toString("latin1", at + 4, at + 8) !== "IDAT") continue;
    chunks.push(png.subarray(at + 8, at + 8 + png.readUInt32BE(at)));
  }

  const packed = inflateSync(Buffer.concat(chunks));
  const stride = width * channels;
  const bytes = Buffer.alloc(stride * height);
  for (let y = 0; y < height; y++) {
    const row = y * (stride + 1);
    const predict = filters[packed[row]];
    for (let x = 0, at = y * stride; x < stride; x++, at++) {
      const left = x >= channels ? bytes[at - channels] : 0;
      const up = y > 0 ? bytes[at - stride] : 0;
      const corner = x >= channels && y > 0 ? bytes[at - stride - channels] : 0;
      bytes[at] = packed[row + 1 + x] + predict(left, up, corner);
    }
  }

  return (x, y) => {
    if (x < 0 || x >= width || y < 0 || y >= height) throw new Error("that's outside the window");
    const [r, g, b] = bytes.subarray(y * stride + x * channels);
    return { r, g, b };
  };
}

const opened = new Map();
const operations = {
  "Screenshots.open": (name) => {
    opened.set(name, decode(readFileSync(`tmp/screenshots/${name}.png`)));
  },
  "Screenshots.color_at": (name, x, y) => opened.get(name)(x, y),
};

for await (const line of createInterface({ input: process.stdin })) {
  const { op, args } = JSON.parse(line);
  try {
    if (!op) opened.clear(); // A new test is starting.
    console.log(JSON.stringify({ ok: (op && operations[op](...args)) ?? null }));
  } catch (error) {
    console.log(JSON.stringify({ stop: error.message }));
  }
}
