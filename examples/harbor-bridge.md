# Harbor Bridge Maintenance Bid

## Technical Approach

### Inspection
Engineers inspect every cable and bearing twice a year, by rope access and by drone.

### Data Security
Inspection records belong to the city.

#### Encryption
Records are encrypted at rest and in transit.

#### Retention
A backup is taken nightly and kept for seven years.

## Management

### Safety Training
All staff complete rope access training before they work at height.

### Pricing
The fee is fixed for five years.
