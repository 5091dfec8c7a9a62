Hello from the old shed, Sam
