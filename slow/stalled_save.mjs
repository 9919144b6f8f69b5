#!/usr/bin/env node
// The rest of test/stalled_save.mjs. Run `stet build`, and then this with SITE=site/tmp/site.
import { inBrowsers } from "../test/helpers/chromium.mjs";
import { atEveryStep } from "../test/helpers/stalling.mjs";

await inBrowsers({
  "the later tab stays open, and has yet to save": atEveryStep({}),
  "the later tab is closed at once": atEveryStep({ closes: true }),
  "the later tab saves and stays open, with localStorage full": atEveryStep({ saves: true, isFull: true }),
});
