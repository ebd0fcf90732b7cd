.step-down { overflow-wrap: anywhere }
