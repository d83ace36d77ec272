Turn off the pump before you open the valve.
Press Start to begin the cycle.
