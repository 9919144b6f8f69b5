#!/usr/bin/env node
// A tab that stalls in the middle of a save. slow/stalled_save.mjs tries the other ways.
import { inBrowsers } from "./helpers/chromium.mjs";
import { atEveryStep } from "./helpers/stalling.mjs";

await inBrowsers({ "the later tab saves and is closed": atEveryStep({ saves: true, closes: true }) });
