title 555 blinker

part J1 header pins=VCC,GND value=9V
part U1 dip pins=8 value=NE555
part R1 resistor value=1k
part R2 resistor value=68k
part R3 resistor value=470
part C1 electrolytic value=10uF
part C2 capacitor value=10nF
part D1 led value=red

net VCC       J1.VCC U1.8 U1.4 R1.1
net GND       J1.GND U1.1 C1.- C2.2 D1.K
net DISCHARGE U1.7 R1.2 R2.1
net TIMING    U1.6 U1.2 R2.2 C1.+
net CONTROL   U1.5 C2.1
net OUT       U1.3 R3.1
net LED       R3.2 D1.A
