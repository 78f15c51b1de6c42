title Night light

part J1 header pins=VCC,GND
part R1 resistor value=470
part D1 led value=white

net VCC J1.VCC R1.1
net LED R1.2 D1.A
net GND D1.K J1.GND
