#!/usr/bin/env node
// The rest of test/stalled_save.mjs. Run `stet build`, and then this with SITE=site/tmp/site.
import { atEveryStep } from "../test/stalls.mjs";
import { inBrowsers } from "../test/tabs.mjs";

await inBrowsers({
  "the later tab stays open, and has yet to save": atEveryStep({}),
  "the later tab is closed at once": atEveryStep({ closes: true }),
  "the later tab saves and stays open, with localStorage full": atEveryStep({ saves: true, isFull: true }),
});
