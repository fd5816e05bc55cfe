// Works backward from an agreed total to the prices of an invoice's lines.

import ./findings
