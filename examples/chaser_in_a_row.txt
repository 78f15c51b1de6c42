title Ten-LED chaser, in a row

part J1 header pins=VCC,GND value=9V
part U1 dip pins=8 value=NE555
part U2 dip pins=16 value=CD4017
part R1 resistor value=1k
part R2 resistor value=47k
part R3 resistor value=680
part C1 electrolytic value=2.2uF
part C2 capacitor value=10nF
part C3 capacitor value=100nF
part D0 led value=red
part D1 led value=red
part D2 led value=red
part D3 led value=red
part D4 led value=red
part D5 led value=red
part D6 led value=red
part D7 led value=red
part D8 led value=red
part D9 led value=red

net VCC       J1.VCC U1.8 U1.4 R1.1 U2.16 C3.1
net GND       J1.GND U1.1 C1.- C2.2 C3.2 U2.8 U2.13 U2.15 R3.2
net DISCHARGE U1.7 R1.2 R2.1
net TIMING    U1.6 U1.2 R2.2 C1.+
net CONTROL   U1.5 C2.1
net CLOCK     U1.3 U2.14
net CATHODES  R3.1 D0.K D1.K D2.K D3.K D4.K D5.K D6.K D7.K D8.K D9.K
net Q0 U2.3 D0.A
net Q1 U2.2 D1.A
net Q2 U2.4 D2.A
net Q3 U2.7 D3.A
net Q4 U2.10 D4.A
net Q5 U2.1 D5.A
net Q6 U2.5 D6.A
net Q7 U2.6 D7.A
net Q8 U2.9 D8.A
net Q9 U2.11 D9.A

row right 4 D0 D1 D2 D3 D4 D5 D6 D7 D8 D9
edge J1 left
