title Relay driver
board 14x20

part J1 header pins=5V,IN,GND
part J2 custom pins=.,.,.,.,.;NO,.,COM,.,NC;.,.,.,.,. value=terminal
part K1 custom pins=COIL1,.,.,COM1,.,NC1,.,NO1;.,.,.,.,.,.,.,.;.,.,.,.,.,.,.,.;COIL2,.,.,COM2,.,NC2,.,NO2 value=DPDT
part Q1 transistor pins=C,B,E value=BC547
part D1 diode value=1N4148
part D2 led value=green
part R1 resistor value=4k7 span=1..6   # may stand on end
part R2 resistor value=47k span=1..6
part R3 resistor value=1k span=1..6

net 5V   J1.5V K1.COIL1 D1.K R3.1
net GND  J1.GND Q1.E R2.2
net IN   J1.IN R1.1
net BASE R1.2 R2.1 Q1.B
net COIL Q1.C K1.COIL2 D1.A D2.K
net LED  R3.2 D2.A
net COM  K1.COM1 J2.COM
net NO   K1.NO1 J2.NO
net NC   K1.NC1 J2.NC
