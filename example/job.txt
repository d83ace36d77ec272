Open the valve before you turn off the pump.
Press <b>Start</b> to begin the cycle.
Rinse the filter in warm water once a week.
Rinse the filter in warm water once a month.
