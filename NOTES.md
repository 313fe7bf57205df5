# Notes

## Open questions
- **What if a thunderstorm or freezing rain doesn't fit even by itself?** The length wins. The caption then shows no routine detail and no name either, so it may be empty, and the reply lists what was left out.
- **Which month is a report from?** It gives only a day and a time, so the server's clock decides. A report that's replayed a whole month late can't be told from a new one.
- **Which of two different reports with the same time is newer?** A marked correction beats the original. If nothing tells them apart, as with two that both say COR, the first one stays and the sender is told of the conflict.
- **Who may send reports?** The spec has no sign-in, so anyone who can reach the port may, and all clients share one history for each station.

## Rules that must always hold
1. A caption is never longer than the length we asked for.
2. A caption never ends in the middle of a word.
3. A thunderstorm or freezing rain is never dropped to make room for routine details.
4. A fact is dropped only when shorter wordings can't make room for it.
5. A missing reading is never shown as zero, or as calm, clear or a change in the weather.
6. An older report never replaces a newer one, even after a restart.
7. If a group of the observation can't be read, we're told which, and the rest is still used.
