# Notes

## Open questions
- The spec gives no message format, questionnaire or inbox layout, so this project made them up. Real ones may differ.
- Should a corrected survey replace the first one? Nothing in a message says that it's a correction, so for now both are counted.

## Rules that must always hold
1. A question that was skipped, one that was refused and one whose answer was lost are never shown or counted as each other, or as an answer.
2. A rate counts only the questions that were answered.
3. When a part is missing, I'm never shown anything that the monitor didn't fill in. What can't be known is lost.
4. A complete survey repacks to the very characters that were sent.
5. A survey is read only with the edition that it names, and only from its own parts.
6. Every part that a survey still needs is on the list to request again.
7. If the old unpacker reads a complete survey differently, the comparison tells me.
