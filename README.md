# Holiday Feeder Rations

An HTTP service that divides each zoo enclosure's daily ration among its automatic feeders.
