# tensiometer
A Stet package that reads the tension in container lashing rods from a gauge hub.
