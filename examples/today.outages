// Closed today
elevator B: door fault, engineer due at 14:00
E1
