#!/usr/bin/env node
// A tab that stalls in the middle of a save. slow/stalled_save.mjs tries the other ways.
import { atEveryStep } from "./stalls.mjs";
import { inBrowsers } from "./tabs.mjs";

await inBrowsers({ "the later tab saves and is closed": atEveryStep({ saves: true, closes: true }) });
