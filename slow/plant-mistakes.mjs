#!/usr/bin/env node
// Plants each of mistakes.txt in a clone of the last commit, and fails if one isn't caught. Run it
// from the project's top. A mistake has four lines: what goes wrong; its file, and the stet command
// that should catch it; the text to take out; and the text to put in.
import assert from "node:assert/strict";
import { execFileSync, spawnSync } from "node:child_process";
import { mkdtempSync, readFileSync, rmSync, writeFileSync } from "node:fs";
import { tmpdir } from "node:os";
import { join } from "node:path";

// A mistake that merely doesn't compile hasn't been caught.
const failedTestOrClaim = /^\S+:\d+: (failed|not proved|this claim is false|error: other-route)/m;

const clone = mkdtempSync(join(tmpdir(), "tally-"));
const stet = (command) => spawnSync("stet", command.split(" "), { cwd: clone, encoding: "utf8" });

function plant(mistake) {
  const [title, place, removed, added] = mistake.split("\n");
  const [name, command] = place.split(": ");
  const file = join(clone, "site/src", name);
  const source = readFileSync(file, "utf8");
  const parts = source.split(removed.slice(2));
  assert.equal(parts.length, 2, `"${title}" no longer fits ${name}`);

  writeFileSync(file, parts.join(added.slice(2)));
  const { stdout, stderr } = stet(command);
  writeFileSync(file, source);

  const report = `${stdout}\n${stderr}`;
  const caught = report.match(failedTestOrClaim);
  console.log(caught ? `caught  ${title} (${caught[0]})` : `MISSED  ${title}\n${report}`);
  if (!caught) process.exitCode = 1;
}

try {
  execFileSync("git", ["clone", "--quiet", ".", clone]);

  // A change to what an entry does would be stopped as a change to saved data, before any claim
  // was tried.
  rmSync(join(clone, "saved"), { recursive: true });
  for (const command of ["prove", "test"]) {
    assert.equal(stet(command).status, 0, `stet ${command} fails with nothing planted`);
  }

  readFileSync("slow/mistakes.txt", "utf8").trim().split("\n\n").forEach(plant);
} finally {
  rmSync(clone, { recursive: true, force: true });
}
