# Wheat Tempering Register Server

A Modbus TCP server for a flour mill's wheat moisture reading and water dosing setpoints.
